# An invented line. Try changing a time.
# To begin your own, open the “Line 7” menu above.

Workdays
A   4:35  5:00-5:45 every 15  6:00-7:50 every 10
A   8:00-13:45 every 15  14:00-17:48 every 12
A   18:00-20:40 every 20  21:05-23:05 every 30
AN  6:45  7:05  7:25P  school days
AS  5:22  13:22  21:22
AV  8:08  18:10  23:52  0:25
VA  4:22  5:48  13:40

B   4:40  5:05-5:50 every 15  6:04-7:54 every 10
B   8:07-13:52 every 15  14:06-17:54 every 12
B   18:10-20:50 every 20  21:15-23:15 every 30
NB  7:06  7:26  7:46  school days
BS  5:12  13:12  21:12
BV  8:15  18:22  23:40
VB  4:15  5:35

Weekend
A   5:05-7:35 every 30  8:00-19:40 every 20
A   20:05-23:05 every 30
AV  23:52  0:25
VA  4:50
B   5:15-7:45 every 30  8:10-19:50 every 20
B   20:15-23:15 every 30
BV  23:40
VB  4:45

# The last ride home from the Saturday dances.
NB  0:50  Saturday
