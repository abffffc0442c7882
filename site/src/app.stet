import ./gel/gel { Gel, GelId }
import ./gel/photo { Photo }
import ./gel/tint { Tint }
import ./rules/frame
import ./views/picture { Picture }

live gel = Gel(GelId { number: 1, quality: :typical })
live photo = Photo.of(@gel)

view Page() {
  <main>
    <h1>"Gel Band Scorer"</h1>
    <Picture id="photo" pixels={@photo.pixels} width={frame.width} tint={Tint {}}/>
  </main>
}
