Priya Nair (Engineer, Platform, Oslo), first day 2027-01-18, in 10 days
  Compared with 6 peers: same role and team.
  Widened from: same role, team and site (2).
  - probable omission  Monitor          5 of 6 peers  if added, arrives 2027-01-11
  - rare extra         CAD license      1 of 6 peers
  - rare extra         GPU workstation  1 of 6 peers  needed by CAD license
  - late               CAD license      1 of 6 peers  arrives 2027-01-22, 4 days late (waits 12 days for GPU workstation)
  - late               GPU workstation  1 of 6 peers  arrives 2027-01-20, 2 days late
  Possibly copied from Dana Whitfield (Engineer, Platform, Oslo): 9 of 9 items in common.

Quinn Berg (Account manager, Sales, Lisbon), first day 2027-01-13, in 5 days
  Compared with 5 peers: same role, team and site.
  - missing prerequisite  Email          5 of 5 peers  needed by Chat, CRM; if added, arrives 2027-01-08
  - probable omission     Headset        4 of 5 peers  if added, arrives 2027-01-11
  - rare extra            Standing desk  0 of 5 peers
  - late                  Company phone  3 of 5 peers  arrives 2027-01-15, 2 days late
  - not in catalog        Standing desk  0 of 5 peers  delivery time unknown

Rui Costa (Engineer, Platform, Lisbon), first day 2027-02-01, in 24 days
  Compared with 6 peers: same role and team.
  Widened from: same role, team and site (4).
  Nothing unusual.

Checked 3 requests as of 2027-01-08: 2 to look at, with 10 findings.
