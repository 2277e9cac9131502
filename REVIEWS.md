# Reviews

## 2027-01-09, at 8fb1e57

I found two bugs. Neither lets a bad plan pass.

### What I tried
- About 7,900 random plans, against a separate model that steps along true arcs: lengths, tight bends,
  drilling, cabinets, joints and walls by room, doors, distances past walls, and sheets against whole
  reports. Every difference came from the model's step or margin, or from a line of sight that exactly
  grazes a corner. Crossings and touches weren't in the model, and were tried by hand.
- About 130,000 plans with extreme coordinates, settings and shapes, half of them refused. None panicked.
- Odd room names and `--room` values, CR LF, a link, a pipe, a folder, a plan given twice, a report as
  input, and full or closed output.
- Large plans: 400 and 800 rooms, halls with columns, spirals in round rooms, and 20 million patches.

### Bug 1. A room says "no faults" while two pipes lie in each other right across it
```
diameter: 16
bend-radius: 80
max-length: 100000
reach: 150
manifold: 100,100 100,900
room Hall: 0,0 2000,1000
room Study: 2100,0 9000,1000
unheated All: 0,0 9000,1000
loop A: 100,500 8000,500 8000,900 100,900
loop B: 100,490 8500,505 8500,100 100,100
```
**Right answer.** Hall has a fault. The 16 mm pipes are 7 to 10 mm apart, center to center, for all
1.9 m of their run there. NOTES.md says that every place where loops cross or touch is reported (rule
1), and that a part that's too near a loop gets a fault in each room that it runs through.

**What it did.** The report and `--room Hall` both say `Hall: no faults`. The only faults are two
crossings in Study, at 5700,500 and 8000,504. The sheet ends with `FAILED: 2 faults`, but the whole
report puts both in Study, so the crew would pour the hall.

Change `8500,505` to `8500,495`, so that the lines don't cross in Study, and Hall gets its touching
fault, though its pipes are now further apart. Hall also says "no faults" if B is drawn exactly on A,
as `100,500 8500,500 8500,100 100,100`.

The ticket "Stop calling a room clear when it isn't" left crossings listed as before. But it also
names pipes that touch all through a hall, and are listed only under the next room, as a thing to mend.

### Bug 2. With joints and sleeves, 400 rooms take two minutes
Each room has two loops, a joint around its edge, and a sleeve for each pipe that crosses the joint.
```
awk 'BEGIN {
  print "diameter: 16\nbend-radius: 80\nmax-length: 100000\nreach: 150\nmanifold: -820000,-200 820000,-200"
  for (r = 0; r < 400; r++) {
    x = r * 4100 - 820000; e = x + 4000
    print "room R" r ": " x ",0 " e ",4000"
    print "joint J" r ": " x ",0 " e ",0 " e ",4000 " x ",4000 " x ",0"
    for (a = x; a < e; a += 2000) {
      printf "loop L%d: %d,-200 %d,100", a, a + 300, a + 300
      for (y = 100; y < 4000; y += 400) {
        printf " %d,%d %d,%d", a + 1900, y, a + 1900, y + 200
        if (y < 3700) printf " %d,%d %d,%d", a + 300, y + 200, a + 300, y + 400
      }
      printf " %d,3900 %d,-200\n", a + 100, a + 100
      for (s = a + 80; s < a + 300; s += 200) printf "sleeve S%d: %d,-150 %d,150\n", s, s, s + 40
    }
  }
}' > sleeved.plan
```
**Right answer.** `PASSED: no faults` in seconds. The owner has buildings of this size, and the same
plan takes 8 s without its sleeves, and 6 s without its joints too.

**What it did.** It passed after 113 s, on an idle machine. With one loop to a room, 100, 200 and 400
rooms took 1, 5 and 29 s. With just a short joint and two sleeves for each room, 800 rooms took 82 s,
against 11 s without them.

### For the owner to decide
Each of these is as NOTES.md says, and I saw each. They could still hurt a user.
1. **A loop that's too long can leave its own room clear.** It's listed where it passes the limit,
   which for a small excess is on its way back. Take `max-length: 5000`, `room Hall: 0,0 2000,400`,
   `room Study: 2100,0 3100,400` and `loop Study: 100,100 3000,100 3000,300 100,300`. Study's sheet
   gives the loop as 5.932 m, and says `Study: no faults`. Once Study is poured, the loop can hardly be
   shortened. Should every room that it runs through list it?
2. **A room's sheet leaves out a room that's drawn inside it.** With `room Hall: 0,0 3000,400`,
   `room Bay: 1000,0 2000,400` and pipe through a drilling zone in Bay, Hall's sheet says
   `Hall: no faults`, and doesn't name Bay. They may well be one pour. Should the sheet mention it?
3. **Pipe can lie half inside the side of a deep doorway.** Take `wall-gap: 50`,
   `room Hall: 0,0 2000,400`, `room Study: 2600,0 3600,400`, `door D: 2000,0 2600,400` and
   `loop Study: 100,100 2050,100 2250,0 2350,0 2550,100 3500,100 3500,300 100,300`. It passes, with its
   center line on the door's side, where there's masonry. Should a door's side be a wall where it meets
   no other floor?
4. **Floor that has no patch's middle in it passes with no pipe.** An L-shaped room that's 20 mm wide
   says `no faults` and `No heated floor was found`. The harm is small, unless the outline was mistyped.

These plans have bug 1's other settings, `manifold: 100,100 100,300`, and no unheated floor.

## 2027-01-09, at cb5730a

I looked where the review above didn't, and found four more bugs. The last two are small. The code
hasn't changed since that review, so its bugs and questions are still open.

### What I tried
- About 7,600 random plans against a separate model of crossings, and of touches by room, with shared
  ends at the manifold and a room inside another. No crossing differed and no touch was made up. The
  only touches that were missed were of a loop with a tight bend against itself, as in bug 1.
- About 16,000 one-room plans against a model of cold groups and their areas, and of the maps' cold
  marks, drilling marks and digits. Only bug 4 differed.
- About 19,000 plans moved by up to 990 m with their statements shuffled, and run by both the plain and
  the release build. The builds agreed. Moving changed one plan's count of faults, by rounding a place
  that's exactly on half a millimeter.
- 400 rooms that are turned at an angle, or have 2,400 zones and cabinets, or share a corridor with
  1,600 corners. Each took under 10 s, and checking the corridor's walls added about a third.
- Rooms inside a hall, a room drawn twice, a plan cut short, lines commented out, odd numbers,
  invisible characters in names, and misused options.

Unless it says otherwise, each plan below starts with these lines:
```
diameter: 16
bend-radius: 80
max-length: 100000
reach: 150
manifold: 100,100 100,500
```

### Bug 1. A room says "no faults" while a loop's flow and return lie in each other right across it
```
room Hall: 0,0 2000,1000
room Study: 2100,0 9000,1000
unheated All: 0,0 9000,1000
loop A: 100,490 8000,490 8000,500 100,500
```
**Right answer.** Hall has a touching fault. The 16 mm pipes are 10 mm apart, center to center, for all
1.9 m of their run there, and don't end at the same point of the manifold. NOTES.md says that every
place where a loop touches itself is reported (rule 1), in each room that it runs through. It also says
that a tight corner is left sharp for the other checks, and left sharp, these pipes overlap.

**What it did.** The report and `--room Hall` both say `Hall: no faults`, and there's no touching fault
anywhere. The plan fails only for two tight bends in Study, 6 m beyond Hall, so the crew would pour
the hall.

Mend the turn, as `100,490 8000,490 8000,900 7000,900 7000,500 100,500`, and Hall gets its fault, though
its pipe hasn't moved. This isn't the earlier review's bug 1, since no drawn lines meet here.

### Bug 2. A hall with 25 rooms drawn inside it takes a minute and a half
The hall is 29 m square, and has no loop of its own yet. This prints the whole plan:
```
awk -v n=5 'BEGIN {
  print "diameter: 16\nbend-radius: 80\nmax-length: 100000\nreach: 150"
  e = n * 5500
  print "manifold: 0,0 " e "," e "\nroom Hall: -1500,-1500 " e "," e
  for (r = 0; r < n * n; r++) {
    x = r % n * 5500; y = int(r / n) * 5500
    printf "room R%d: %d,%d %d,%d\nloop L%d: %d,%d", r, x, y, x + 4000, y + 4000, r, x + 100, y + 100
    for (v = y + 100; v < y + 4000; v += 400) {
      printf " %d,%d %d,%d", x + 3900, v, x + 3900, v + 200
      if (v < y + 3700) printf " %d,%d %d,%d", x + 300, v + 200, x + 300, v + 400
    }
    printf " %d,%d %d,%d\n", x + 100, y + 3900, x + 100, y + 200
  }
}' > offices.plan
```
**Right answer.** One cold patch in Hall, in a second or so. NOTES.md allows a room inside another.
The same plan takes 0.2 s without Hall, and 0.1 s without its loops.

**What it did.** The release build gave that answer after 94 s, on an idle machine. With pipe in the
hall too, as `loop Hall: 100,4500 27000,4500 27000,4700 100,4700`, it took 76 s. With 9, 16 and 36 rooms
it took 10, 2 and 200 s. I stopped it at 280 s with 100 rooms.

### Bug 3. Floor beside a cabinet passes while it's further from a pipe than README.md allows
```
room Hall: 100,0 1900,1000
cabinet Units: 100,574 1900,1000
loop A: 100,100 2100,100 2100,375 100,375
```
**Right answer.** A cold patch, or else a larger limit in README.md. That says that floor can pass while
it's up to half a patch's diagonal beyond the reach, which is 36 mm. All along the cabinet's front, the
floor is 199 mm from the pipe, which is 49 mm beyond. README.md excepts a thin strip, but this is the
edge of an ordinary open floor.

**What it did.** `PASSED: no faults`, with patches "up to 150 mm from a pipe". Put a wall there instead,
as `room Hall: 100,0 1900,574`, and the same floor is a cold patch. With `patch-size: 150` and the
cabinet's front at 674, floor passes at 299 mm from the pipe, where README.md's limit is 256 mm.

### Bug 4. A map can show part of a drilling zone as plain warm floor
```
room Hall: 0,0 2000,430
loop A: 100,100 1950,100 1950,300 100,300
drill Skirting: 500,350 1500,440
```
**Right answer.** The map's top row has `x` from 500 to 1500, since the zone covers all of the floor
there. It does if the zone stops at the wall, at 430.

**What it did.** The top row is `..........x...................x.........`. I only saw this in a map's
last row or column, and the faults aren't affected.

### For the owner to decide
Each of these follows from README.md or NOTES.md, and I saw each. Each plan has
`room Hall: 0,0 2000,400` and `loop A: 100,100 1950,100 1950,300 100,300`.
1. **Commenting out a statement's first line gives the rest of it to the statement above.** With
   `drill Bolts: 1900,0 2000,150` the plan fails for drilling. Follow that with
   `# drill Old: 1950,0 1950,20` and its second line, `2000,20 2000,0`. Bolts silently changes from a
   rectangle to a triangle, and the plan passes. Should a continuation after a comment be refused?
2. **A room that's drawn exactly on another is never checked.** Copy Hall's line as
   `room Study: 0,0 2000,400` and forget to move it. The plan passes, and Study says `no faults` and
   `No heated floor was found`. With a drilling fault in that outline, Study still says `no faults`.
   Should a room that's left with no floor of its own be refused?
3. **A plan that's cut short can pass.** `drill Bolts: 800,50 1200,150` fails, and passes if the file
   loses its last digit. A plan has no mark for its end. Should the report count the zones, cabinets and
   joints that it read? That would at least show when whole lines are lost.
