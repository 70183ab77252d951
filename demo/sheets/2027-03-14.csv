person,call,wrap,location
Cy Park,7:00,16:00,Stage 4
