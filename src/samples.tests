// Limits that several modules' tests start from.
import ./drawing { Feature, Limits }
import ./odds { HingeLimits }

pub fn around(feature: Feature, deviation: Int, margin: Size) -> Limits {
  Limits { low: feature.nominal + deviation - margin, high: feature.nominal + deviation + margin }
}

pub fn all_within(margin: Size) -> HingeLimits {
  HingeLimits {
    span: around(:span, 0, margin),
    bore: around(:bore, 0, margin),
    length: around(:length, 0, margin),
    diameter: around(:diameter, 0, margin),
    left: around(:thickness, 0, margin),
    right: around(:thickness, 0, margin),
  }
}
