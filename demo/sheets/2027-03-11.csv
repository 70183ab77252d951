person,call,wrap,location
Ann Lee,7:00,19:00,Vasquez Rocks
Bo Diaz,6:30,20:00,Vasquez Rocks
Cy Park,9:00,18:00,Stage 4
