module replayorder

go 1.24
