// Juice, dust and confetti. They're only for show, and never touch a tomato.
import math { tau }
import ./vector { Vector }

pub table Kind | count: Int | speed: F64 | lifetime: F64 | fall: F64 {
  juice        | 16         | 7.0        | 0.9           | 16.0
  dust         | 10         | 2.5        | 0.5           | -2.0
  confetti     | 70         | 11.0       | 2.2           | 7.0
}

pub data Spark { kind: Kind, number: Int, position: Vector, velocity: Vector, age: F64 = 0.0 }

pub fn Spark.life_left(self) -> F64 { 1.0 - @age / @kind.lifetime }

// Turning by the golden angle spreads the sparks evenly, with no need for random numbers.
pub fn burst(kind: Kind, position: Vector) -> List<Spark> {
  List.filled_by(kind.count, number => {
    angle = F64(number) * tau * 0.381966
    speed = kind.speed * (F64(number + 1) / F64(kind.count)).sqrt()
    velocity = Vector { x: angle.cos(), y: angle.sin() + 0.5 } * speed
    Spark { kind, number, position, velocity }
  })
}

pub fn advance(edit sparks: List<Spark>, seconds: F64) {
  for edit spark in sparks {
    spark.age += seconds
    spark.velocity.y -= spark.kind.fall * seconds
    spark.velocity *= 1.0 - seconds
    spark.position += spark.velocity * seconds
  }

  sparks.retain(spark => spark.life_left() > 0.0)
}
