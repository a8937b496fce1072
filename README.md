# Court notices with deadlines

A broker that copies each court notice to the legal teams that follow its case, with the deadlines that it starts for their side.

    stet build
    tmp/main --listen 127.0.0.1:7400
