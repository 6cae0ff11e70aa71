Six strangers
  at 10s: play in frankfurt
    team 0: Ada (tank) Dev (healer) Fay (damage)
    team 1: Ben (damage) Cleo (healer) Eli (tank)
The two best players are friends
  at 10s: wait until 100s
  at 100s: play in frankfurt
    team 0: Ada (tank) Ben (damage) Fay (damage)
    team 1: Cleo (healer) Dev (tank) Eli (damage)
Fay is far from both regions
  at 10s: never, because of ping
