# Five shifts that rotate forward. The clocks go back on Sunday the 31st.
zone Europe/London
period 2027-10-25T00:00 2027-11-03T00:00

#        start            end               ready  there  back  wind down
shift    2027-10-25T08:00 2027-10-25T16:00  40     45     45    60
shift    2027-10-26T08:00 2027-10-26T16:00  40     45     45    60
shift    2027-10-27T12:00 2027-10-27T20:00  40     45     45    60
shift    2027-10-28T12:00 2027-10-28T20:00  40     45     45    60
shift    2027-10-30T22:00 2027-10-31T06:00  40     45     45    60

# The school run, on the three mornings that are this parent's turn.
duty     2027-10-27T08:00 2027-10-27T08:45  45     0      15    0
duty     2027-10-28T08:00 2027-10-28T08:45  45     0      15    0
duty     2027-10-29T08:00 2027-10-29T08:45  45     0      15    0
