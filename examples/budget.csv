Month,Coffee,Rent,Sleep,Houseplants,Savings
Jan 2025,$42.50,"$1,180",7.4,3,"$2,400"
Feb 2025,$47.00,"$1,195",7.1,3,"$2,310"
Mar 2025,$44.20,"$1,170",7.3,4,"$2,520"
Apr 2025,$41.80,"$1,210",7.6,4,"$2,480"
May 2025,$48.90,"$1,225",7.0,6,"$2,560"
Jun 2025,$48.90,"$1,225",7.2,5,"$2,700"
Jul 2025,$53.10,"$1,240",6.8,5,"$2,150"
Aug 2025,$50.40,"$1,215",7.5,4,"$2,190"
Sep 2025,$56.00,"$1,260",6.9,4,"$2,120"
Oct 2025,$61.30,"$1,290",6.6,7,"$2,260"
Nov 2025,$57.70,"$1,275",6.4,7,"$2,390"
Dec 2025,$66.20,"$1,330",7.7,6,"$1,840"
Jan 2026,$59.50,"$1,300",7.2,6,"$1,990"
Feb 2026,$63.00,"$1,320",6.7,5,"$2,050"
Mar 2026,$68.40,"$1,305",6.5,8,"$2,170"
Apr 2026,,"$1,340",7.0,8,"$2,110"
May 2026,$64.10,"$1,340",7.1,9,"$2,280"
Jun 2026,$60.60,"$1,340",7.4,9,"$2,440"
Jul 2026,$69.90,"$1,365",6.9,7,"$2,020"
Aug 2026,$65.30,"$1,350",7.3,7,"$2,130"
Sep 2026,$72.80,"$1,390",6.6,8,"$2,210"
