// The party in the yard, once there's peace.
import ./people { Look, Resident }
import ./props { Prop }
import ../rules/acts { Act }

pub view Supper() {
  <g class="supper">
    <Lanterns/>
    for i in 0..6 {
      <g
        class={if i % 2 == 0 { "side-east" } else { "side-west" }}
        transform="translate({316 + i * 42} 346) scale(1.25)"
      >
        <Resident look={Look.all[i % Look.all.size]} mood={:joyful}/>
      </g>
    }
    <path class="brown" d="M304 370h8v22h-8zM530 370h8v22h-8z"/>
    <path class="white" d="M298 346h246l10 20v12h-266v-12zM288 366h266"/>
    for i, dish in [Act.soup, Act.pie, Act.feast, Act.cake, Act.cocoa] key i {
      <g transform="translate({337 + i * 42} 349) scale(0.5)"><Prop act={dish}/></g>
    }
  </g>
}

view Lanterns() {
  for i in 0..7 {
    <g
      class={if i % 2 == 0 { "side-east" } else { "side-west" }}
      transform="translate({274 + i * 42} 188)"
    >
      <circle class="gold" cy="24" r="21" stroke="none" opacity="0.6"/>
      <path class="house fine" d="M0 0v11a14 13 0 1 0 .1 0zM0 11q-12 13 0 26q12 -13 0 -26M0 37v7"/>
    </g>
  }
}
