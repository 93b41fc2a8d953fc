person,role,team,site,first_day,items
Priya Nair,Engineer,Platform,Oslo,2027-01-18,Badge;Email;Chat;Laptop;VPN;Code repository;Production database;GPU workstation;CAD license
Quinn Berg,Account manager,Sales,Lisbon,2027-01-13,Badge;Chat;Laptop;CRM;Company phone;Standing desk
Rui Costa,Engineer,Platform,Lisbon,2027-02-01,Badge;Email;Chat;Laptop;Monitor;VPN;Code repository
