Keep the present setting. None was clearly better (1 setting tried, with a breakage limit of 2%).

Pass       Gap mm   Ropes   Ratio
1 frame  keep 100  keep 1  keep 2

                    Tex  CV %  Thick/100 m  Thin/100 m  Breaks %
Now                50.0  10.5         13.3         0.0      0.00
  on fresh fibers  49.9  11.0         39.9        26.6      0.00
Recommended        50.0  10.5         13.3         0.0      0.00
  on fresh fibers  49.9  11.0         39.9        26.6      0.00

With the recommended setting:

Pass     Ropes  Gap mm  Ratio   Tex  CV %  Random CV %  Breaks %
1 frame      1     100      2  50.0  10.5         11.1      0.00

Yarn: 7.5 m of 50.0 tex, about 78 fibers across.
In 100 m: 13.3 thick and 0.0 thin places (over 30% off the mean).
Breakage: 0.00%, which is within the limit of 2%.

Thickness along the yarn: █ the middle half of each stretch, ░ its extremes
 thick                                ▲
  +30% ┤······························▄····░··································
  +20% ┤░▄   ░     ░  ░            █░ █    █ ▄            ░▄       ▄▄██░░▄
  +10% ┤██ ░▄█░▄▄ ▄▄░▄█░  ░▄░ ▄ ▄▄▄░█▄█▄▄▄ ▀▄█░ ░ ░░▄▄ ░ ▄▄█░░▄█▄  ███████░
  mean ┤█░░▄███▀████░██▄─░▄████░▀▀█─▀▀░████░████▀▄██▀▀▄█░██░▄▄███▄▄▀░▀██░▀█▄██
  -10% ┤█ ███░█░▀░▀░▄▀▀███▀ ░█▀▀     ░ █▀██░ ░▀  █▀▀ ░███▀█ ██▀▀░██░  ▀▀  ██▀▀
  -20% ┤  ░▀ ░█     █  ▀               ░ ▀░       ░     ░ █ █▀   ░░       ▀░
  -30% ┤············░·····································░·░·················
  thin
        0.00 m                                                          7.51 m

Close-up around 3.25 m, the worst place
 thick                                     ▲
  +30% ┤··································▄█·················▄▄···············
  +20% ┤                       ▄███       ██                ██▀   ▄▄█
  +10% ┤     ▄█      ▄█▄█ ▄▄  ▄█   ████▄ ▄▀▀█▄▄   ▄█▄▄      █  █ ▄▀▀█   ▄
  mean ┤▄██▄─█▀▄──▄─█▀───█▀▀██─────▀▀▀─▀█▀──▀▀─█──█──▀▄──▄██▀──███───█─██████▄
  -10% ┤▀  ██▀ ▀███▀                    ▀       ▄█▀   █ ▄▀ ▀          █▀
  -20% ┤                                        ▀     ▀██
  -30% ┤······································································
  thin
        2.20 m                                                          4.30 m

                                               Still    Short  Start-up
Fibers      Entered  + Breaks  = Delivered  + inside  + waste   + waste
1 frame       7,776         0        7,376       193        0       207
Whole line    7,776         0        7,376       193        0       207
