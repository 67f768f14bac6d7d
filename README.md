# Garment Panel Match
A UDP server that checks whether bundles of cut fabric belong in the same garment.

    stet build
    tmp/main --listen 127.0.0.1:7400 --records FOLDER
