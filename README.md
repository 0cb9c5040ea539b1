# Sequencer reads by barcode

A broker that sorts a sequencer's live output among laboratories by the tags on each read.

    stet build
    tmp/main --listen 127.0.0.1:7000
