module replayorder

go 1.23
