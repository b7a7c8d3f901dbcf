# Reviews

## 2027-01-09, at 6b0fe45

**No bug was found.** There are eight things below for the owner to decide.

### What was tried

The built page was worked in Chromium and in test tabs, and long runs were given straight to the
World. Pictures came from the software GPU. Nothing was tried on a real GPU or phone.

- **Trim:** twice over, after every blow, after a first blow, on stalled dies, at the dies' stop,
  with changed dies, and with hand cuts on the edge. No trim changed a percentage. The cut edge was
  looked at on both faces, in the slice and in the tray, and the button at 1400 by 860 with the
  sheet open and at 390 wide.
- **Find a blank:** six sheets in real workers. Strike this ended on its row's figures for all 34
  rows. In 21 pairings of dies and metal, at every second thickness, no blank filled where a thicker
  one fell short. With the worker or its Wasm missing, the page said so, and a later search worked.
- **Orders and weights:** 500 random presses and waits, among them Undo, trials and the apprentice.
  Nothing panicked, and the weights added up after each.
- **The apprentice:** 500 lessons, some of them past blank 65,535. Each ended full or short, as he
  said it had.
- **Carving and saving:** strokes that leave the die or cross to the other, a second mouse button,
  odd lettering through a reload, two tabs, and 110 more strokes on a die with 1,000 graver lines.

### For the owner to decide

Those that can lose work come first.

1. **Should one change to the apprentice's dies replace the saved ones?** Carve a die, press Watch
   the apprentice, and stop him in his second lesson. Move a Depth slider, and reload. The page
   opens on his ship and star, Undo is disabled, and the carving is gone for good. README.md gives
   this rule, but the page gives no warning.
2. **Should an old tab write over a newer one's dies?** Open two tabs, change the obverse in the
   first, and close it. In the second, move the reverse's Depth, press Undo, and reload. The first
   tab's obverse is gone, with no warning. README.md says that the latest change wins.
3. **Should the keys give orders just after a picture has been chosen?** Choose Owl for the obverse
   with the mouse, and press S. No blow falls, and the die becomes Ship. N makes it Nothing, and H
   does nothing. The list still has the focus, so the browser takes the keys for it. One Undo then
   goes back to Portrait, and not to Owl.
4. **Should lettering that has no punch be dropped in silence?** The field keeps
   "RÉPUBLIQUE & CIE", and the die gets "RPUBLIQUE  CIE". README.md lists the letters that there
   are, but the page doesn't.
5. **Should a trim leave a rim to be weighed?** The ticket says that it cuts away everything outside
   the design, and README.md that Squeezed-out rim may read "a little over zero". Run the graver
   once round the obverse, just inside its edge, and take 3.2 mm of gold. With Heavy, strike five
   times, heat, strike and trim. Squeezed-out rim is 0.23 g, and a second trim leaves it so.
6. **May a blow turn a filled detail blue again?** On a first visit, press New blank, and choose
   1.4 mm and Heavy. Follow the advice to "6 blows, 2 heats", where both faces read 95%. Heat and
   strike once more, and the obverse reads 94%. SPEC.md allows that, since the gap is real.
   README.md seemed to call it impossible, which is only proved of a cell with no gap at all. No
   full coin was seen to lose its 100%.
7. **Should the advice be this sure of itself?** Take 1.2 mm of gold, and with Heavy strike five
   times, heat and strike. It says that "the metal needs all the space between" the dies, while the
   picture has blue and an empty stretch of collar. That metal lies in overfull cells, which aren't
   drawn (README.md, Limits). And with both pictures Nothing, on 0.8 mm of gold, it says "Try
   shallower dies", though Depth then changes no steel.
8. **Is a pause of 3 s all right on a much-carved die?** With 1,000 graver lines, which README.md
   says can be saved, an Undo or a change of lettering stops the page for about 3.3 s. A new stroke
   takes 0.1 to 0.2 s.
