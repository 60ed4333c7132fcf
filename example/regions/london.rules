category food { default adjust +5% }
item coffee   { price 3.00 }
