item,delivery_days,prerequisites
Badge,2,
Email,0,
Chat,0,Email
Laptop,5,
Monitor,3,
VPN,1,Laptop
Code repository,1,Email;VPN
Production database,3,VPN
GPU workstation,12,
CAD license,2,GPU workstation
CRM,1,Email
Headset,3,
Company phone,7,
