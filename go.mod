module thumbcrop

go 1.22
