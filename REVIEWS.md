# Reviews

## 2027-01-08, at 0a66714
Two bugs, and neither gives a wrong number.

**Tried, with nothing found:** odd numbers, names, line ends, encodings and options; totals in odd
places and with odd names; the same file twice; links, pipes and closed or full streams; the scale
bar in each unit. 933 fresh surveys, half with negative and fractional pixels, matched the model in
test/reference.py, and the 503 that solve also matched in their moves, totals and drawings. A total of
300 bones along 20 photos takes 16 s, and 9 s without the total. Drawings were read as XML, not viewed.

### Bug 1. Photos that each show a checkerboard take minutes, where seconds would do
The input is what this prints: 100 vertebrae, each photographed beside one board of 9 by 6 corners,
which is listed row by row. No photo depends on another.

```python
board = {f"k{x}-{y}": (x, y) for y in range(0, 60, 10) for x in range(0, 90, 10)}
print("unit mm", *(f"known {name} {x} {y}" for name, (x, y) in board.items()), sep="\n")
for i in range(100):
    print(f"photo p{i}\nbone v{i} a{i} b{i}")
    for name, (x, y) in (board | {f"a{i}": (10, 70), f"b{i}": (70, 70)}).items():
        depth = 1 + y / (400 + 7 * i)
        print("click", name, round(500 + 12.3 * x / depth), round(500 + 11.7 * y / depth))
```

- **Right:** a few seconds. Run one at a time, the photos give the same rows of bones in 7 s in all.
  With the board's outer corners listed first, the whole survey takes 6 s. README.md says that nearly
  tied fours make a chain take only "half as long again".
- **It took** 110 s, or 106 s with just the board's first twelve points. 20 photos took 5 s, 40 took
  19 s and 60 took 40 s.

### Bug 2 (minor). A reference that's clicked beyond the horizon isn't flagged
This photo's horizon is at y = 100.

    unit mm
    known a 0 0
    known b 10 0
    known c 10 10
    known d 0 10
    known far 5 2000
    photo s
    click a 0 0
    click b 100 0
    click c 75 50
    click d 25 50
    click far 50 101

- **Right:** a flag for `far`, and exit code 1. NOTES.md says "A point beyond one photo's horizon is
  flagged", and README.md lists such points among the flags. Without `known far`, it is flagged.
- **It printed** `far in s  1.50  22.92  agrees`, with no flag, and exited with 0. Nothing is measured
  from that click, so the owner may prefer to change the rule.

### For the owner to decide
Each of these follows README.md or NOTES.md, but could hurt a user. Some were settled before.

1. **A badly misclicked landmark can pass.** In the example, change `click crack 2132 2091` to
   `2232 2091`, which is 100 px off. The foot goes from 41.523 to 39.996 mm, with a move of 0.272.
   Every check agrees, and it exits with 0. Should the allowance be tighter?
2. **A photo with no check isn't pointed out,** if another photo has one. In the example's second
   photo, misspell `knee`, and give each of the four marks the next one's name. The foot is then
   67.317 mm, and it exits with 0. Should the report name each photo that nothing checks?
3. **The limit of twelve picks a poor four from a checkerboard.** In bug 1's survey, the four span
   20 by 10 mm of an 80 by 50 board. Each 60 mm bone gets a move of about 15 mm, where the outer
   corners give 0.12. No move is flagged unless it's unbounded, and `--svg` shows no moves, so that
   drawing comes with no warning at all. Should a large move be flagged?
4. **A total whose name is left out loses its first bone.** In the example, `total femur tibia foot`
   gives a total called `femur` of 112.309 mm, for the leg's 163.616. Should a total that's named
   after a bone, and doesn't list it, be flagged?
5. **The order of the photos can get a good survey refused.** A close-up of four known ruler ticks
   and four of the example's marks is solved if it's listed last. Listed first, it gets the survey
   refused, for three ticks "on one line". Should it wait for the other photos?
6. **A strip of photos that overlap by three quarters is slow, and drifts.** With honest clicks and
   three new marks in each photo, 12 photos took 8 s, 14 took 68 s, and 16 were stopped at 150 s. With
   two new marks in each, a reference 298 px off "agrees" in the ninth photo, and the fifteenth is
   refused with "are two of them swapped?", though none is.

## 2027-01-08, second review, at bd53c80
Three more bugs. The first gives a wrong drawing with no warning. The two above are still open.

**Tried:** simulated cameras, tilted by up to 70°, with clicks rounded to whole pixels: 1,500 honest
surveys of three photos, 800 with three landmarks on a line, and 3,000 with two landmarks swapped.
The example with each pair of a photo's names swapped, each line dropped, each click or known position
mistyped, a photo repeated, its free lines shuffled, and cut short at every byte. Output piped back
in. Nothing crashed. These each took under 15 s: 140,000 traced pixels, or `--exact`, along 20
photos; an overview with 100 close-ups; 10,000 known points; 19,900 ratios; 99 running totals.
**Not tried:** viewing a drawing, since there was no browser.

### Bug 1. Three landmarks on a line can give a badly wrong drawing, with no flag
`r0`, `r1` and `r2` are on a straight crack, at (100, 0), (140, 10) and (180, 20). Every click is the
nearest whole pixel. The close-up is only for tracing, and the rib is really 51.0 mm long.

    unit mm
    known c1 0 0
    known c2 80 0
    known c3 80 50
    known c4 0 50
    known dot 20 35
    photo wide
    click c1 3767 2280
    click c2 3096 2262
    click c3 3080 1837
    click c4 3730 1871
    click dot 3582 1984
    click r0 2919 2257
    click r1 2556 2157
    click r2 2182 2054
    click pit 2471 1474
    photo close
    click r0 3586 2963
    click r1 2887 2626
    click r2 2171 2283
    click pit 2965 1237
    trace rib 3360 1995 2520 1626

- **Right:** a refusal, or at least a flag. SPEC.md says "References with three points on one line are
  refused". Rounding leaves these under a pixel off their line, but the program can tell: add a
  `click` to the close-up, and it flags that "some of this may move without bound".
- **It drew** the rib 114.3 mm long under `--svg`, with nothing on standard error, and exited with 0.
  The report has no flag either, and no move over 0.9 mm. With the close-up's `r1` a pixel lower, the
  rib is 77.3 mm. Of 400 pairs of cameras on this slab, 193 were refused, and the other 207 were all
  drawn with no flag. With a bone in the close-up, all 207 were flagged.
- **With no `unit`,** it's unflagged even if the close-up has clicks and the survey's only bone.

### Bug 2. Swapped corners can pass every check, though there's a fifth reference
In the example, put the dot at `known card-dot 16 10` and `click card-dot 787 2540`, which changes no
length. It's well off-centre, as README.md advises, but on a diagonal of the card. Then swap the names
in `click card2` and `click card4`.

- **Right:** by README.md, "A check then disagrees, or a later photo is refused". The only exception
  that it gives is a dot at the centre. These clicks fit exactly, so it may be the advice that's wrong.
- **It printed** a femur of 41.652 mm for 51.307, with a move of 0.221. Both checks agree, and it
  exits with 0.
- **Landmarks can do it too.** Below, `m2` and `m4` are 41 mm apart, and are swapped in photo b. With
  bug 1's first six lines, it printed 91.696 for a bone of 60 mm, with a move of 16.078, and
  `m4 in b  1292.36  1310.45  agrees`. It exits with 0, as did 6 of the 3,000 such surveys.

      photo a
      click c1 3735 1740
      click c2 3251 2093
      click c3 2949 1868
      click c4 3428 1550
      click m0 3416 2347
      click m1 2284 2080
      click m2 2139 2241
      click m3 2884 2216
      click m4 2469 2356
      click dot 3403 1683
      photo b
      click m0 3434 3024
      click m1 3219 1538
      click m2 2916 2100
      click m3 3352 2404
      click m4 2874 1559
      click u 3307 2205
      click v 2585 2035
      bone x u v

### Bug 3 (minor). A straight total that spans the known length takes a minute and a half
The input is what this prints: a tail that's clicked along one row of pixels, and taped from end to end.

```python
print("known a 0 0\nknown b 80 0\nknown c 80 50\nknown d 0 50\nlength j0 j300 900 mm\nphoto p")
print("click a 420 2700\nclick b 2035 2771\nclick c 2094 1970\nclick d 615 1881")
for i in range(301): print(f"click j{i} {100 + 13 * i} 1000")
for i in range(300): print(f"bone v{i} j{i} j{i + 1}")
print("total tail", *(f"v{i}" for i in range(300)))
```

- **Right:** README.md says 1.5 s for 300 bones. With `j150` two pixels off the row, it takes 1.6 s.
- **It took** 94 s, for the right answer. A tail of just 70 bones took 32 s in the third photo of a
  chain, with clicks to three decimal places, and 0.2 s without its total.

### For the owner to decide
1. **Pixels whose y runs up give a mirrored drawing.** Some digitizing tools count from the bottom.
   In the example, put 3000 - y for each pixel's y: the drawing is flipped, with no flag. The program
   can't tell, but neither README.md nor `--help` says that a pixel's y has to run down. Should they?
2. **A thin four from one group beats a good four from two.** In one honest survey, a photo had four
   landmarks in two close pairs from one photo, and two well apart from another. A 116.6 mm bone came
   out as 253.3, with a move of 783, and a good reference was flagged. With one of the four left out,
   it was 116.7, with a move of 0.9. Should a very thin four bring in the next group?
3. **Pixels with many decimals make a chain slow.** A chain of 20 photos with 30 points each took 9 s
   with whole pixels, 26 s with three decimals, and 128 s with exported ones such as
   `3988.3566762203222`. README.md gives 7 s. Should it advise rounding the clicks?
4. **A unit may start with a number.** In the example, put `length hip knee 2 1/16in` for `unit mm`.
   The femur is 2.000, under "Bones, in 1/16in", and it exits with 0. Should that be refused?
