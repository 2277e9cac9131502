# Reviews

## 2027-01-09, at 8fb1e57

I found two bugs. Neither lets a bad plan pass.

### What I tried
- About 7,900 random plans, against a separate model that steps along true arcs: lengths, tight bends,
  drilling, cabinets, joints and walls by room, doors, distances past walls, and sheets against whole
  reports. Every difference came from the model's step or margin, or from a line of sight that exactly
  grazes a corner. Crossings and touches weren't in the model, and were tried by hand.
- About 130,000 plans with extreme coordinates, settings and shapes, half of them refused. None panicked.
- Odd room names and `--room` values, CR LF, a link, a pipe, a folder, a plan given twice, a report as
  input, and full or closed output.
- Large plans: 400 and 800 rooms, halls with columns, spirals in round rooms, and 20 million patches.

### Bug 1. A room says "no faults" while two pipes lie in each other right across it
```
diameter: 16
bend-radius: 80
max-length: 100000
reach: 150
manifold: 100,100 100,900
room Hall: 0,0 2000,1000
room Study: 2100,0 9000,1000
unheated All: 0,0 9000,1000
loop A: 100,500 8000,500 8000,900 100,900
loop B: 100,490 8500,505 8500,100 100,100
```
**Right answer.** Hall has a fault. The 16 mm pipes are 7 to 10 mm apart, center to center, for all
1.9 m of their run there. NOTES.md says that every place where loops cross or touch is reported (rule
1), and that a part that's too near a loop gets a fault in each room that it runs through.

**What it did.** The report and `--room Hall` both say `Hall: no faults`. The only faults are two
crossings in Study, at 5700,500 and 8000,504. The sheet ends with `FAILED: 2 faults`, but the whole
report puts both in Study, so the crew would pour the hall.

Change `8500,505` to `8500,495`, so that the lines don't cross in Study, and Hall gets its touching
fault, though its pipes are now further apart. Hall also says "no faults" if B is drawn exactly on A,
as `100,500 8500,500 8500,100 100,100`.

The ticket "Stop calling a room clear when it isn't" left crossings listed as before. But it also
names pipes that touch all through a hall, and are listed only under the next room, as a thing to mend.

### Bug 2. With joints and sleeves, 400 rooms take two minutes
Each room has two loops, a joint around its edge, and a sleeve for each pipe that crosses the joint.
```
awk 'BEGIN {
  print "diameter: 16\nbend-radius: 80\nmax-length: 100000\nreach: 150\nmanifold: -820000,-200 820000,-200"
  for (r = 0; r < 400; r++) {
    x = r * 4100 - 820000; e = x + 4000
    print "room R" r ": " x ",0 " e ",4000"
    print "joint J" r ": " x ",0 " e ",0 " e ",4000 " x ",4000 " x ",0"
    for (a = x; a < e; a += 2000) {
      printf "loop L%d: %d,-200 %d,100", a, a + 300, a + 300
      for (y = 100; y < 4000; y += 400) {
        printf " %d,%d %d,%d", a + 1900, y, a + 1900, y + 200
        if (y < 3700) printf " %d,%d %d,%d", a + 300, y + 200, a + 300, y + 400
      }
      printf " %d,3900 %d,-200\n", a + 100, a + 100
      for (s = a + 80; s < a + 300; s += 200) printf "sleeve S%d: %d,-150 %d,150\n", s, s, s + 40
    }
  }
}' > sleeved.plan
```
**Right answer.** `PASSED: no faults` in seconds. The owner has buildings of this size, and the same
plan takes 8 s without its sleeves, and 6 s without its joints too.

**What it did.** It passed after 113 s, on an idle machine. With one loop to a room, 100, 200 and 400
rooms took 1, 5 and 29 s. With just a short joint and two sleeves for each room, 800 rooms took 82 s,
against 11 s without them.

### For the owner to decide
Each of these is as NOTES.md says, and I saw each. They could still hurt a user.
1. **A loop that's too long can leave its own room clear.** It's listed where it passes the limit,
   which for a small excess is on its way back. Take `max-length: 5000`, `room Hall: 0,0 2000,400`,
   `room Study: 2100,0 3100,400` and `loop Study: 100,100 3000,100 3000,300 100,300`. Study's sheet
   gives the loop as 5.932 m, and says `Study: no faults`. Once Study is poured, the loop can hardly be
   shortened. Should every room that it runs through list it?
2. **A room's sheet leaves out a room that's drawn inside it.** With `room Hall: 0,0 3000,400`,
   `room Bay: 1000,0 2000,400` and pipe through a drilling zone in Bay, Hall's sheet says
   `Hall: no faults`, and doesn't name Bay. They may well be one pour. Should the sheet mention it?
3. **Pipe can lie half inside the side of a deep doorway.** Take `wall-gap: 50`,
   `room Hall: 0,0 2000,400`, `room Study: 2600,0 3600,400`, `door D: 2000,0 2600,400` and
   `loop Study: 100,100 2050,100 2250,0 2350,0 2550,100 3500,100 3500,300 100,300`. It passes, with its
   center line on the door's side, where there's masonry. Should a door's side be a wall where it meets
   no other floor?
4. **Floor that has no patch's middle in it passes with no pipe.** An L-shaped room that's 20 mm wide
   says `no faults` and `No heated floor was found`. The harm is small, unless the outline was mistyped.

These plans have bug 1's other settings, `manifold: 100,100 100,300`, and no unheated floor.
