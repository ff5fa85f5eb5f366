// Package thumbs is the website's older thumbnail geometry.
//
// It is kept as it was, fault and all, because it's the only record of how the stored thumbnails
// were cut. Mending Crop would hide the thumbnails that need to be made again.
package thumbs

// Size is a width and a height in pixels.
type Size struct{ W, H int }

// Rect is a rectangle of pixels, with X and Y at its top left.
type Rect struct{ X, Y, W, H int }

// Picture is what the website stores about an upload.
type Picture struct {
	Stored      Size // the pixels as they are in the file
	Orientation int  // the EXIF orientation, from 1 to 8
	Focus       Rect // the area that should stay visible, as marked on the upright picture
}

func (p Picture) isSideways() bool { return p.Orientation >= 5 }

func (p Picture) upright() Size {
	if p.isSideways() {
		return Size{p.Stored.H, p.Stored.W}
	}
	return p.Stored
}

// OutputSize returns the size of the thumbnail that fills box. A picture is never enlarged, so one
// that's too small gets the largest thumbnail of the box's shape that it can fill.
func OutputSize(p Picture, box Size) Size {
	upright := p.upright()
	if box.W <= upright.W && box.H <= upright.H {
		return box
	}
	return fit(box, upright)
}

// Crop returns the stored pixels to cut out for a thumbnail of the given size.
func Crop(p Picture, size Size) Rect {
	upright := p.upright()
	window := fit(size, upright)
	x := center(p.Focus.X, p.Focus.W, window.W, upright.W)
	y := center(p.Focus.Y, p.Focus.H, window.H, upright.H)

	// This is the fault. Swapping the axes finds the stored pixels only for orientations 1 and 5.
	// The other six also count from the opposite edge, along one axis or both.
	if p.isSideways() {
		return Rect{y, x, window.H, window.W}
	}
	return Rect{x, y, window.W, window.H}
}

// fit scales shape until it touches bounds from the inside.
func fit(shape, bounds Size) Size {
	if shape.W*bounds.H >= shape.H*bounds.W {
		return Size{bounds.W, max(1, (shape.H*bounds.W+shape.W/2)/shape.W)}
	}
	return Size{max(1, (shape.W*bounds.H+shape.H/2)/shape.H), bounds.H}
}

// center returns where a window starts, along one axis, to be centered on the focus.
func center(focusStart, focusLength, window, limit int) int {
	start := (2*focusStart + focusLength - window) / 2
	return max(0, min(start, limit-window))
}
