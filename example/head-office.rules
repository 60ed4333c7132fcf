category burgers { default price 8.00 }
item porridge    { default price 3.50 }
category drinks  { default price 2.50 }

# Breakfast is only served in the morning.
category mornings                  { withdraw }
category mornings during breakfast { offer }

category burgers during lunch { lock lunch-range 6.00 to 9.00 }
tag vegan during lunch        { adjust -10% }
