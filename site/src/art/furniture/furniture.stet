// The things that he can land on. Each is drawn to fill its slab, `w` wide and `h` deep.
import ../../rules/slab { Slab }
import ./clutter
import ./pieces { pieces }
import ./soft
import ./woodwork

pub view Furniture(slab: Slab) {
  (w, h) = (slab.length, slab.depth)

  <g
    class="inked"
    transform="translate({slab.corner.x} {slab.corner.y}) rotate({slab.tilt().to_degrees()})"
  >
    match slab.kind {
      :wall => <rect width={w} height={h} fill="#241a24"/>
      :floor => <woodwork.Floor w={w} h={h}/>
      :trunk => <clutter.Trunk w={w} h={h}/>
      :box => <clutter.Carton w={w} h={h}/>
      :books => <clutter.BookPile w={w} h={h} seed={pieces(slab.corner.x, 30.0)}/>
      :drawers => <woodwork.Drawers w={w} h={h}/>
      :cupboard => <woodwork.Cupboard w={w} h={h}/>
      :rug => <soft.Rug w={w} h={h}/>
      :sponge => <soft.Sponge w={w} h={h}/>
      :towels => <soft.Towels w={w} h={h}/>
      :roller_towel => <soft.Belt w={w} h={h} color="#f0e6cf" stripe="#4c8fb8"/>
      :ironing_board => <woodwork.Rail w={w} h={h} color="#a9d0d8"/>
      :stair => <woodwork.Step w={w} h={h}/>
      :banister => <woodwork.Rail w={w} h={h} color="#c4803f"/>
      :scarf => <soft.Belt w={w} h={h} color="#d8433f" stripe="#f2c14e"/>
      :slide => <woodwork.Rail w={w} h={h} color="#e8793a"/>
      :blocks => <clutter.ToyBlocks w={w} h={h}/>
      :bed => <soft.Quilt w={w} h={h}/>
      :beam | :shelf => <woodwork.Timber w={w} h={h}/>
    }
  </g>
}
