# Vibration peaks by part

A TCP broker that routes a gearbox's vibration peaks to the engineers watching the gears or shafts that could be causing them.

    stet build
    tmp/main --listen 127.0.0.1:9000 --train examples/two-stage.json
