minimum = 20%
cpu:   30=20% 50=40% 80=100%
drive: 35=0%  55=50%
case:  20=60  70=200  # in steps
