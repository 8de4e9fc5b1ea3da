// The keys that win each page in its par.
pub const all: List<Text> = [
  "2f dddwd1 dddd dddd2 ddd1 dddd2f ddd dddsdaawaaaaaaaaaaaaaaaaaaaaasa",
  " dddd dddd dddd2f dwd1 dddd dddd2 ds wddaaaaaaaaaaaawaaaaaaaaaasaa",
  " ddddw2 wwwd1 dsssddddddddddddwdwa2 d3f dd2f dds3f ssddaaawwwaaasaaaaaaawaaaaaasaaassaa",
  "2 ddd1 dddd2 dddf dddwdf dddsd1 dddd aaaawd aaasaaasa wdddwdddsdddddddddaasaaawaaaaaaaaaaaaaaaaaaa",
  " dddd2 ddd1 dddd3 dd2 ddd1 dddd aaaasd waaaaaaaaasa2f wdds3 dddddddsdddd1 wdddddaaaasaaaaawaaaasaaaaawaaaaaa",
  "2 dddw3 wwd1 dddd dddd dddd dddd dddds aaaaaaaaaaaas3 aaas2f aaas1 ssssd2f wwwwddddddddddddddddddssdaawasawawwaaaaa",
  " dddwddddwwd ddd ddw aaaas2 ddssddddd4 ddwd2f ddw1 saaaaawwaaaaaas2 ssddddddddddddd4 aaaaaaaaaaaaaaaaaasaaw3f wddddddddddddddddds2 sa1 wdddddwdaaaaaaaaaaaaaaaaaaaaaaawa",
  " dddsdf dddwd ddd2f ddsdsf ssd3 ddd1 dddf aaaaaaawwawaaaaas3 wdddddsdssdddddddwd2f ddwd1f assaaaaaaaaawwawasf sssddddddsf dddwddwddddaasawasaaaasasawaaaasa",
]

// Wins The Pond in its par, with Shift held to cut her way through.
pub const pond_with_shift = "2fDDDWd1DDDDDDDD2DDD1DDDD2fDDDDDDSDAAWAAAAAAAAAAAAAAAAAAAAASA"

// Pages that can be won in one snip fewer, and how.
pub const under_par: List<(Size, Text)> = [
  (
    4,
    " ddddd ddddd2 dddd dddsdf waaasa1 wdddsdddwd sd2f aaawaaasaaaaa1 wdddddddsdddwddddd ddddaaaasaaaaaaaaaaaaawaaaaaaa",
  ),
  (
    6,
    " dddwddddwwd3 sdddsdddddd4 wwwwaaa1 sssaaaas4 sdddddddddddddwwwwaa1 sssdd4 saaaaaaaaaaaaaaaaaaawwwwds3 ssassddddddddddddddddddds4 aaaas1 aaaaaaaaaaaaaaawd4 sddddddddddddds1 dwddddddddaaasaawaaaaassaaaaawaaaaaawaawa",
  ),
]
