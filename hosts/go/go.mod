module tribunal

go 1.22
