# Last click, with two channels of our own
advertising sms 48h
unpaid organic 7d
shares 0 0 100
