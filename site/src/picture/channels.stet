// Draws the stream. The more units a channel carries, the wider it is.
import ../rules/water { Channel, Side, Split, Stream, Units }
import ./chart { Chart }
import ./point { Point, line_through }

// One stretch of water. The one that comes out of the glacier has no `channel`.
data Course { channel: Channel?, path: Text, label_at: Point? }

const curve_steps = 16

fn lay_courses(stream: Stream, chart: Chart) -> List<Course> {
  outflow = [-2.0, -1.0, 0.0].map(along => chart.point(along, chart.source))
  var courses: List<Course> = [
    Course {
      channel: none,
      path: line_through(outflow),
      label_at: chart.point(-0.5, chart.source),
    },
  ]
  for from, junction in stream.junctions {
    for side in Side.all {
      to = stream.junctions[junction.leads_to(side) else continue]
      var points = List.filled_by(
        curve_steps + 1,
        step => chart.down_channel(junction, to, F64(step) / F64(curve_steps)),
      )
      var label_at: Point? = chart.down_channel(junction, to, 0.74)
      if to.outlet is :mouth {
        points += List.filled_by(14, step => chart.at(to.place.moved(step + 1, 0)))
        label_at = none
      }

      courses.push(Course { channel: Channel { from, side }, path: line_through(points), label_at })
    }
  }

  courses
}

fn Course.units(self, flow: [Split]) -> Units {
  channel = @channel else return flow[0].left + flow[0].right
  flow[channel.from].on(channel.side)
}

fn breadth(units: Units) -> F64 {
  if units == 0 { 0.0 } else { 4.0 + 8.0 * F64(units).sqrt() }
}

pub view Channels(stream: Stream, chart: Chart, flow: List<Split>) {
  live courses = lay_courses(stream, chart)

  <g class="beds">
    for i, course in @courses key i { <path d={course.path}/> }
  </g>
  <g class="foam"><Layer courses={@courses} flow={flow} scale={1.14}/></g>
  <g class="water"><Layer courses={@courses} flow={flow} scale={1.0}/></g>
  <g class="deeps"><Layer courses={@courses} flow={flow} scale={0.55}/></g>
  <g class="ripples"><Layer courses={@courses} flow={flow} scale={0.07}/></g>
}

// The units in each running channel.
pub view Gauges(stream: Stream, chart: Chart, flow: List<Split>) {
  live courses = lay_courses(stream, chart)

  // This size is for small screens. A longer map is shrunk more, so its figures start out larger.
  <g font-size={(4.0 + 1.4 * chart.length).to_fixed(1)}>
    for i, course in @courses key i {
      if course.label_at is some(at) and course.units(flow) > 0 {
        <text class="units" transform={at.translate()}>"{course.units(flow)}"</text>
      }
    }
  </g>
}

// Each color is laid over the whole stream before the next, so channels merge where they meet.
view Layer(courses: List<Course>, flow: List<Split>, scale: F64) {
  for i, course in courses key i {
    <path d={course.path} stroke-width={(breadth(course.units(flow)) * scale).to_fixed(1)}/>
  }
}
