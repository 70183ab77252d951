person,call,wrap,location
Ann Lee,8:00,TBD,Stage 4
