# A dropped ball that keeps 80% of its speed at each bounce. Nothing ever lets it rest, so it
# bounces infinitely often before t = 9, and the run stops with a diagnosis.
param g = 10
param restitution = 0.8

state y = 5
state vy = 0

mode flight {
  y' = vy
  vy' = -g
  event bounce when y falls { vy := -restitution * vy }
}
