summons,name,email,service_date
123456782,Ann Lee,ann@example.com,2027-03-01
234567899,Bo Núñez,bo@example.com,2027-03-01
012345674,Cy Park,,2027-03-08
345678908,Di Shah,di@example.com,2027-03-08
