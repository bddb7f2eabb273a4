import ./curve { is_thousandths_below, made_up }

// The landmarks up to `floods_at`, where the water reaches an opening at the keel.
fn landmarks_until(floods_at: F64, lever: fn(F64) -> F64) -> Landmarks {
  keel = Opening { name: "keel", height: 0, offset: 0 }
  made_up([keel], lever, angle => angle - floods_at).flooding?.landmarks else panic("she has none")
}

test "a lower hump is the peak if she floods before the higher one overtakes it" {
  // The second hump passes 1 at 32 degrees.
  (floods_at, peak, lever) = each((31.99, 20.3, 1.0), (32.5, 32.5, 1.0275), (60.0, 35.0, 1.09))
  landmarks = landmarks_until(floods_at, angle => {
    max(1.0 - ((angle - 20.3) / 10.0).powi(2), 1.09 - ((angle - 35.0) / 10.0).powi(2))
  })

  expect is_thousandths_below(landmarks.peak_angle, peak)
    and landmarks.max_lever.is_near(lever, 1e-7)
}

test "a lever that's regained before she floods still doesn't count" {
  landmarks =
    landmarks_until(each(40.5, 70.0), angle => angle * (angle - 40.3) * (angle - 40.4) / 1e5)
  expect landmarks.peak_angle.is_near(13.45, 0.003)
}

type Flood = Int where 1_000_000 <= it <= 79_000_000  // in millionths of a degree

test "whatever the levers beyond the flooding angle are, they make no difference to the peak" (
  flood: Flood,
  slope: i8,
) {
  floods_at = F64(flood) / 1e6
  landmarks = landmarks_until(floods_at, angle => {
    (2.0 * angle).to_radians().sin() + F64(slope) / 1000.0 * max(angle - floods_at, 0.0)
  })

  peak = min(floods_at, 45.0)
  expect is_thousandths_below(landmarks.peak_angle, peak)
  expect -1e-7 <= landmarks.max_lever - (2.0 * peak).to_radians().sin() <= 1e-12
}
