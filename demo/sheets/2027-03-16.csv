person,call,wrap,location
Ann Lee,7:00,19:00,Stage 4
