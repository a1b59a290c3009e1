# Calibration server
A TCP server for editing the lookup tables of a made-up engine controller.
