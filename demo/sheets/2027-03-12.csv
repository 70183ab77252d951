person,call,wrap,location
Ann Lee,7:00,15:00,Stage 4
Bo Diaz,6:00 PM,4:30 AM,Vasquez Rocks
