person,role,team,site,items
Dana Whitfield,Engineer,Platform,Oslo,Badge;Email;Chat;Laptop;VPN;Code repository;Production database;GPU workstation;CAD license
Erik Lund,Engineer,Platform,Oslo,Badge;Email;Chat;Laptop;Monitor;VPN;Code repository
Farah Aziz,Engineer,Platform,Lisbon,Badge;Email;Chat;Laptop;Monitor;VPN;Code repository;Production database
Gil Moreira,Engineer,Platform,Lisbon,Badge;Email;Chat;Laptop;Monitor;VPN;Code repository
Hana Sato,Engineer,Platform,Lisbon,Badge;Email;Chat;Laptop;Monitor;VPN;Code repository;Production database
Ivo Pinto,Engineer,Platform,Lisbon,Badge;Email;Chat;Laptop;Monitor;VPN;Code repository;Headset
Jo Clarke,Account manager,Sales,Lisbon,Badge;Email;Chat;Laptop;CRM;Headset;Company phone
Kemi Obi,Account manager,Sales,Lisbon,Badge;Email;Chat;Laptop;CRM;Headset
Luis Faria,Account manager,Sales,Lisbon,Badge;Email;Chat;Laptop;CRM;Headset;Company phone
Mei Chen,Account manager,Sales,Lisbon,Badge;Email;Chat;Laptop;CRM;Headset;Monitor
Noor Haddad,Account manager,Sales,Lisbon,Badge;Email;Chat;Laptop;CRM;Company phone
