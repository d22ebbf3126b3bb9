# What changes in every hall: the stage, and where the lamps hang.

stage width=10 depth=6.5 face=1.6

# The bar over the audience. Bottom shutters keep the light off the first row.
lamp front-left   at=-4,-4,6.5 aim=-2.6,2.4,1.6 beam=36 soft=7 candela=52000 color=ffe2c0 bottom=13,-5
lamp front-center at=0,-4,6.5  aim=0,2.4,1.6    beam=36 soft=7 candela=52000 color=fff0e0 bottom=13
lamp front-right  at=4,-4,6.5  aim=2.6,2.4,1.6  beam=36 soft=7 candela=52000 color=ffe2c0 bottom=13,5

# Over the stage.
lamp back   at=0,6.5,6    aim=0,4,1.6  beam=70 soft=15 candela=16000 color=ffb070
lamp moon   at=4.5,6,6.5  aim=romeo    beam=34 soft=9  candela=42000 color=7aa0ff
lamp window at=-4.8,1,5.5 aim=juliet   beam=30 soft=1  candela=16000 color=ffc070 top=5 bottom=8 left=8 right=8
lamp bier   at=1.4,3.6,6  aim=nurse    beam=50 soft=3  candela=6000  color=c0d8ff top=9 bottom=9 left=17 right=17
lamp candle at=4.2,0.2,3  aim=friar    beam=80 soft=30 candela=450   color=ff9838

# On a boom in the wings.
lamp doorway at=6,6.2,2.6 aim=1,3.4,1.2 beam=40 soft=2 candela=5000 color=ff5060 left=6 right=2
