// Lemmas about sizes and areas.

part of proved

proof fn area_grows(width: Int, height: Int, wider: Int, taller: Int) {
  require 0 <= width <= wider and 0 <= height <= taller

  claim 0 <= width * height <= wider * taller
  claim (width * height == wider * taller)
    == (wider * taller == 0 or (width == wider and height == taller))
}

proof fn cut_down_is_full_size(request: Request, rect: Rect) {
  require is_visible(request, rect) and is_allowed_size(request, rect)

  claim if geometry.visible_area(request.clips)?.limit(request.size) is some(full)
      and width_of(rect) == full.width
      and height_of(rect) == full.height {
    is_full_size(request, rect)
  }
}

proof fn is_still_smaller(spot: Rect, largest: Extent, best: Extent, placed: Rect) {
  require spot.width() <= largest.width and spot.height() <= largest.height
  require placed.width() == best.width and placed.height() == best.height
  require choice.is_smaller(largest, best)

  claim is_smaller(spot, placed)
}
