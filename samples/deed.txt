NOW, THEREFORE, all that lot of land on the Old Mill Road, BEGINNING at an iron
rod in the line of John O Miles; thence N 4O*3O'l5" E l,32O.5 feet to a stone;
thence South l2 degrees, 45 minutes East 12 chains 5O links to a well; thence
S 670 l5' W 2O½ poles to a white oak; thence N 95° W 1S0 feet to the beginning.
