# Stormwater pump station
A binary TCP server that plays a stormwater pump station. PROTOCOL.md lists its requests.

    stet build
    tmp/main --listen 127.0.0.1:7400
