item classic branch camden { price 9.50 }
category drinks            { price 2.80 }
item cola branch leeds     { withdraw }
