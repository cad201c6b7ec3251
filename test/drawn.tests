// Roads for a test to draw. A map with few corners makes them meet.

import nearest_pharmacy { Road }

pub type FewCorners<count> = u32 where it < count

pub data DrawnRoad<corner_count> {
  from: FewCorners<corner_count>,
  to: FewCorners<corner_count>,
  length: u32,
  is_one_way: Bool,
}

pub fn DrawnRoad.road(self) -> Road {
  Road { from: @from, to: @to, length: @length, is_one_way: @is_one_way }
}
