# As many hours of shifts as agreed.roster, but with quick returns, and a night on call.
zone Europe/London
period 2027-10-25T00:00 2027-11-03T00:00

#        start            end               ready  there  back  wind down
shift    2027-10-25T14:00 2027-10-25T22:00  40     45     45    60
shift    2027-10-26T06:00 2027-10-26T14:00  40     45     45    60
shift    2027-10-27T14:00 2027-10-27T22:00  40     45     45    60
shift    2027-10-28T06:00 2027-10-28T14:00  40     45     45    60
shift    2027-10-30T22:00 2027-10-31T06:00  40     45     45    60

# A phone call, and then one that needs a trip to the site.
call_out 2027-10-29T00:40 2027-10-29T00:50  0      0      0     20
call_out 2027-10-29T03:30 2027-10-29T04:30  10     35     35    20

# The school run, on the three mornings that are this parent's turn.
duty     2027-10-27T08:00 2027-10-27T08:45  45     0      15    0
duty     2027-10-28T08:00 2027-10-28T08:45  45     0      15    0
duty     2027-10-29T08:00 2027-10-29T08:45  45     0      15    0
