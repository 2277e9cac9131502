# A kitchen and an L-shaped hall, with a few mistakes. All lengths are in millimeters.
diameter: 16
bend-radius: 80
max-length: 80000
reach: 150
clearance: 30

manifold: 100,100 700,100

room Hall: 0,0 2000,0 2000,2600 1000,2600 1000,1200 0,1200
room Kitchen: 2100,0 5700,2600

unheated Manifold cupboard: 0,0 800,550
cabinet Sink units: 5100,0 5700,2600
drill Island feet: 3720,1170 3880,1230
joint Kitchen door: 2050,0 2050,800
sleeve Kitchen door: 1900,50 2200,200

loop Kitchen: 700,100 5000,100 5000,2500 2200,2500 2200,2300 4800,2300 4800,2100
  2200,2100 2200,1900 4800,1900 4800,1700 2200,1700 2200,1500 4800,1500 4800,1380
  2200,1380 2200,1200 4800,1200 4800,300 400,300 400,100

loop Hall: 550,100 550,500 1900,500 1900,2500 1100,2500 1100,2300 1700,2300 1700,2100
  1100,2100 1100,1900 1700,1900 1700,1700 1100,1700 1100,1500 1700,1500 1700,1300
  1100,1300 1100,1100 100,1100 100,900 1700,900 1700,700 100,700 100,100
