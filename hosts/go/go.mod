module tribunal

go 1.23
