period breakfast 06:00-11:00
period lunch     11:00-14:00

branch camden "Camden High Street" region london owner ana
branch soho   "Soho Square"        region london owner bob
branch leeds  "Leeds Station"      region north  owner ana

category food "Food" {
  category burgers "Burgers" {
    item classic "Classic burger"
    item garden  "Garden burger" tag vegan
  }
  category mornings "Breakfast" {
    item porridge "Porridge" tag vegan
  }
}

category drinks "Drinks" {
  item coffee "Coffee"
  item cola   "Cola" tag vegan
}
