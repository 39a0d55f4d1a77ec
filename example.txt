# Who is in the carpool.
family Alvarez: Ana, Luis
family Brown: Ben
family Chen: Mei
family Diallo: Awa, Omar
family Evans: Tom

# Room for children in each car, and when it can go.
seats Alvarez: 4
seats Brown: 3
seats Chen: 4
seats Diallo: 6
seats Evans: 3
drives Alvarez: mon to fri am, tue pm
drives Brown: mon to thu
drives Chen: mon, wed, thu pm, fri pm
drives Diallo: tue, thu, fri am
drives Evans: mon to wed pm

# Who needs a ride.
needs Ana, Luis: mon to fri
needs Ben: mon to fri am
needs Mei: mon, wed, fri
needs Awa, Omar: tue, thu
needs Tom: mon to fri pm

# What's different next week.
away Luis: 2027-01-12 to 2027-01-13
needs Awa: 2027-01-15 pm
busy Brown: 2027-01-14
closed: 2027-01-18

# Who drove whom.
trip 2027-01-04 am Alvarez: Ana, Luis, Ben, Mei
trip 2027-01-04 pm Chen: Mei, Ana, Luis, Tom
trip 2027-01-05 am Diallo: Awa, Omar, Ana, Luis, Ben
trip 2027-01-05 pm Evans: Tom, Awa, Omar
trip 2027-01-05 pm Alvarez: Ana, Luis
trip 2027-01-06 am Chen: Mei, Ana, Luis
trip 2027-01-06 pm Chen: Mei, Ana, Luis, Tom
trip 2027-01-07 am Diallo: Awa, Omar, Ana, Ben
trip 2027-01-07 pm Diallo: Awa, Omar, Ana, Tom
