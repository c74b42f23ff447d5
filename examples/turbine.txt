# End float of a turbine shaft, in microns.
gap 40 60
catalog 180 190 200 210 220 230 240
stock 2
prefer centered

add Bearing housing
  80240 12   # 12 housings measured 80,240 microns
  80250 70
  80260 18
subtract Turbine disk
  49990 5
  50000 40
  50010 5
subtract Seal runner
  30000 30
  30010 10
