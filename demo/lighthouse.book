# Act 1: The lamp room
*LX 1 dusk, lamp turning
*SQ 1 wind and gulls
Maud is polishing the lens. Tobias climbs in, soaked.

@MAUD "You're late, and you're dripping on my brass."
@TOBIAS "There's a ship on the bar, Maud. They're calling her the \"Patience\"."
@MAUD "There is *never* a ship on the bar." *SQ 2 foghorn, far off
@TOBIAS "Then what was that?"
*LX 2 lamp fails, house \@ 0%

# Act 2: The rocks
*FLY 1 storm cloth in
@MAUD "Forty years I kept that light,
  and tonight it keeps itself." *LX 3 one match
@TOBIAS "Hold it higher." *LX 4 slow dawn
