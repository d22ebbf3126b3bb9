stage width=8 depth=6 face=1.6
mark juliet at=-1,3
mark romeo  at=1.5,3
lamp key at=-1,-3,6 aim=juliet beam=50 soft=8 candela=30000 color=ffe2c0 right=20
lamp rim at=2,6,5   aim=-1,3,1 beam=20 candela=9000

cue balcony level=200   # in lux
  on key at=80          # in percent
  marks juliet romeo
