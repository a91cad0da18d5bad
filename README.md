# Shortwave Schedule Browser

Browses shortwave schedules in the terminal.

    stet build
    tmp/main sample/b26.csv
