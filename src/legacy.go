// The Go side of legacy.stet. It only converts types, and package thumbs does the work.
package main

import "thumbcrop/thumbs"

func OutputSize(source Source, box Dimensions) Dimensions {
	size := thumbs.OutputSize(toPicture(source), toSize(box))
	return Dimensions{Width: size.W, Height: size.H}
}

func Crop(source Source, size Dimensions) Rect {
	crop := thumbs.Crop(toPicture(source), toSize(size))
	return Rect{X: crop.X, Y: crop.Y, Width: crop.W, Height: crop.H}
}

func toPicture(source Source) thumbs.Picture {
	mark := source.Mark
	return thumbs.Picture{
		Stored:      toSize(source.Stored),
		Orientation: source.Orientation,
		Focus:       thumbs.Rect{X: mark.X, Y: mark.Y, W: mark.Width, H: mark.Height},
	}
}

func toSize(size Dimensions) thumbs.Size {
	return thumbs.Size{W: size.Width, H: size.Height}
}
