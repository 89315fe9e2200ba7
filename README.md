# The Hollow Square

A looping four-part song inspired by shape-note singing, served over TCP.

    stet build
    tmp/main --listen 127.0.0.1:7040
