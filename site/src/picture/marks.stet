// Marks that draw the eye: a flash where a scrap broke, and a ring round the one that's followed.
import shading { direction, fract, rgb, saturate, white }
import ../plant { Plant, Spark, spark_seconds }
import ./parts { Part, disc, rod }

const spark_color = rgb(1, 0.75, 0.4)

pub fn parts_of(plant: Plant, lag: F32) -> List<Part> {
  var all = plant.sparks.flat_map(spark => flash(spark, plant.time - F64(lag)))
  if plant.followed_scrap() is some(scrap) {
    all.push(disc(scrap.body.at - scrap.body.velocity * lag, 2.8, white, pattern: :ring))
  }

  all
}

// A glow that fades, and three rays that fly out of it.
fn flash(spark: Spark, now: F64) -> List<Part> {
  age = saturate(F32((now - spark.struck_at) / spark_seconds))
  light = spark_color * (1 - age).powi(2)
  var all: List<Part> = [disc(spark.at, 2.6, light * 0.7, pattern: :glow)]
  for k in 0..3 {
    ray = direction(fract(spark.at.x * 7.3) * 6 + F32(k) * 2.1)
    all.push(
      rod(
        spark.at + ray * (age * 4),
        spark.at + ray * (1 + age * 4.5),
        0.3,
        light * 4,
        pattern: :glow,
      )
    )
  }

  all
}
