# Reviews

## 2027-01-08, at 0a66714
Two bugs, and neither gives a wrong number.

**Tried, with nothing found:** odd numbers, names, line ends, encodings and options; totals in odd
places and with odd names; the same file twice; links, pipes and closed or full streams; the scale
bar in each unit. 933 fresh surveys, half with negative and fractional pixels, matched the model in
test/reference.py, and the 503 that solve also matched in their moves, totals and drawings. A total of
300 bones along 20 photos takes 16 s, and 9 s without the total. Drawings were read as XML, not viewed.

### Bug 1. Photos that each show a checkerboard take minutes, where seconds would do
The input is what this prints: 100 vertebrae, each photographed beside one board of 9 by 6 corners,
which is listed row by row. No photo depends on another.

```python
board = {f"k{x}-{y}": (x, y) for y in range(0, 60, 10) for x in range(0, 90, 10)}
print("unit mm", *(f"known {name} {x} {y}" for name, (x, y) in board.items()), sep="\n")
for i in range(100):
    print(f"photo p{i}\nbone v{i} a{i} b{i}")
    for name, (x, y) in (board | {f"a{i}": (10, 70), f"b{i}": (70, 70)}).items():
        depth = 1 + y / (400 + 7 * i)
        print("click", name, round(500 + 12.3 * x / depth), round(500 + 11.7 * y / depth))
```

- **Right:** a few seconds. Run one at a time, the photos give the same rows of bones in 7 s in all.
  With the board's outer corners listed first, the whole survey takes 6 s. README.md says that nearly
  tied fours make a chain take only "half as long again".
- **It took** 110 s, or 106 s with just the board's first twelve points. 20 photos took 5 s, 40 took
  19 s and 60 took 40 s.

### Bug 2 (minor). A reference that's clicked beyond the horizon isn't flagged
This photo's horizon is at y = 100.

    unit mm
    known a 0 0
    known b 10 0
    known c 10 10
    known d 0 10
    known far 5 2000
    photo s
    click a 0 0
    click b 100 0
    click c 75 50
    click d 25 50
    click far 50 101

- **Right:** a flag for `far`, and exit code 1. NOTES.md says "A point beyond one photo's horizon is
  flagged", and README.md lists such points among the flags. Without `known far`, it is flagged.
- **It printed** `far in s  1.50  22.92  agrees`, with no flag, and exited with 0. Nothing is measured
  from that click, so the owner may prefer to change the rule.

### For the owner to decide
Each of these follows README.md or NOTES.md, but could hurt a user. Some were settled before.

1. **A badly misclicked landmark can pass.** In the example, change `click crack 2132 2091` to
   `2232 2091`, which is 100 px off. The foot goes from 41.523 to 39.996 mm, with a move of 0.272.
   Every check agrees, and it exits with 0. Should the allowance be tighter?
2. **A photo with no check isn't pointed out,** if another photo has one. In the example's second
   photo, misspell `knee`, and give each of the four marks the next one's name. The foot is then
   67.317 mm, and it exits with 0. Should the report name each photo that nothing checks?
3. **The limit of twelve picks a poor four from a checkerboard.** In bug 1's survey, the four span
   20 by 10 mm of an 80 by 50 board. Each 60 mm bone gets a move of about 15 mm, where the outer
   corners give 0.12. No move is flagged unless it's unbounded, and `--svg` shows no moves, so that
   drawing comes with no warning at all. Should a large move be flagged?
4. **A total whose name is left out loses its first bone.** In the example, `total femur tibia foot`
   gives a total called `femur` of 112.309 mm, for the leg's 163.616. Should a total that's named
   after a bone, and doesn't list it, be flagged?
5. **The order of the photos can get a good survey refused.** A close-up of four known ruler ticks
   and four of the example's marks is solved if it's listed last. Listed first, it gets the survey
   refused, for three ticks "on one line". Should it wait for the other photos?
6. **A strip of photos that overlap by three quarters is slow, and drifts.** With honest clicks and
   three new marks in each photo, 12 photos took 8 s, 14 took 68 s, and 16 were stopped at 150 s. With
   two new marks in each, a reference 298 px off "agrees" in the ninth photo, and the fifteenth is
   refused with "are two of them swapped?", though none is.
