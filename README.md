# Volunteer Crawl Frontier

An HTTP service that hands web addresses to volunteer archivists' machines.

    stet build
    ADMIN_NAME=root ADMIN_PASSWORD='choose a long one' tmp/main
