Pipe: 16 mm, bend radius 80 mm, loops up to 80.000 m
Floor: reach 150 mm, patches 50 mm, drilling clearance 30 mm

2 loops
  Kitchen  33.917 m
  Hall     13.995 m

Hall: 2 faults
  3.360 m2 of heated floor, with patches up to 181 mm from a pipe.
  A  550,300    crossing: loop Kitchen meets loop Hall
  B  1675,1075  cold patch: 0.058 m2, up to 181 mm from a pipe

  ╔════════════════════╗
  ║          .+------++║
  ║          .+----++.|║
  ║          .+----++.|║
  ║          .+----++.|║
  ║          .+----++.|║
  ║          .+----++.|║
  ║          .+----++.|║
  ║.+--------++####B#.|║
  ║.+--------------++.|║
  ║.+--------------++.|║
  ║~|~~~++-----------++║
  ║~|~~+A--------------║
  ║~|~~||~-------------║
  ╚════════════════════╝
  Bottom left is 0,0. A character is 100 x 200 mm.

Kitchen: 4 faults
  7.800 m2 of heated floor, with patches up to 449 mm from a pipe.
  A  2125,775   cold patch: 1.535 m2, up to 449 mm from a pipe
  B  3720,1200  drilling: loop Kitchen runs in zone Island feet
  C  4800,1380  tight bend: loop Kitchen only has room for a radius of 60 mm
  D  4800,1500  tight bend: loop Kitchen only has room for a radius of 60 mm

  ╔════════════════════════════════════╗
  ║.+--------------------------++======║
  ║.+------------------------++.|======║
  ║.+------------------------++.|======║
  ║.+------------------------++.|======║
  ║.+------------------------++.|======║
  ║.+-------------------------D.|======║
  ║.+--------------Bx--------+C.|======║
  ║##########################++.|======║
  ║##########################.|.|======║
  ║A#########################.|.|======║
  ║##########################.|.|======║
  ║--------------------------++.|======║
  ║----------------------------++======║
  ╚════════════════════════════════════╝
  Bottom left is 2100,0. A character is 100 x 200 mm.

Outside the rooms: 1 fault
  -  2050,300  joint: loop Kitchen meets Kitchen door with no sleeve

Map key:  -|/\+ pipe   . warm   x drilling   : joint
          # cold   ~ unheated   = cabinet   A-Z fault   ! several, or one after Z

FAILED: 7 faults
