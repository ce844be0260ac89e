# An evening's made-up flights from Boston to Seattle, all on Boston's clock.
#
#      name   from     closes departs to       due      delays and cancellation
flight NE101  BOS/A1   15:45  16:00   ORD/B2   18:40    +0=60% +25=25% +70=13% cancelled=2%
flight NE205  BOS/A7   16:05  16:20   DEN/B10  20:50    -10=15% +0=55% +40=22% +90=6% cancelled=2%
flight NE209  BOS/A7   17:15  17:30   DEN/B12  22:00    +0=75% +45=22% cancelled=3%

# The quickest way connects to Chicago's last flight.
flight NE140  ORD/C7   19:10  19:25   SEA/N1   23:45    +0=85% +30=14% cancelled=1%

flight NE310  DEN/B14  21:20  21:35   SEA/N3   00:25+1  +0=80% +35=18.5% cancelled=1.5%
flight NE320  DEN/C30  22:25  22:40   SEA/N4   01:25+1  +0=85% +30=14% cancelled=1%
flight NE330  DEN/B14  23:30  23:45   SEA/N3   02:35+1  +0=90% +20=8% cancelled=2%

walk BOS/DESK BOS/A1 5
walk BOS/DESK BOS/A7 9
walk BOS/A1   BOS/A7 6
walk ORD/B2   ORD/C7 14
walk DEN/B10  DEN/B14 4
walk DEN/B12  DEN/B14 2
walk DEN 18  # between any other two gates
