person,call,wrap,location
Bo Diaz,14:00,23:00,Stage 4
Cy Park,10:00,21:00,Stage 4
