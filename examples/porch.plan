# Lengths are whole millimeters. x runs to the right, and y upward.
diameter: 16
bend-radius: 80
max-length: 100000
reach: 150
manifold: -2000,100 -2000,300

room Porch: 0,0 1000,400
drill Doorstop: 500,80 550,120
loop Porch: -2000,100 950,100
  950,300 -2000,300
