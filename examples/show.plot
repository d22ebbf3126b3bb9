# What travels with the troupe: the marks and the cues.

mark juliet at=-2.8,4.6
mark romeo  at=-1.2,2.2
mark nurse  at=1.4,3.6
mark door   at=3.9,5.2
mark friar  at=3.2,0.9

cue market level=300
  on front-left front-center front-right at=90
  on back at=50

cue balcony level=120
  on window
  on moon at=80
  on front-left at=15
  marks juliet romeo nurse

cue tomb level=80
  on bier candle
  on doorway at=60
  marks nurse door friar
