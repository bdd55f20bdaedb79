// A small picture for each reading and each weather, which is the same wherever it appears.
import icons { Icon }
import ../drawing/shapes
import ../rules/traits { Reading }
import ../rules/weather { Weather }

pub view Labeled(reading: Reading) {
  <span class="labeled">
    <Badge reading={reading}/>
    {reading.word()}
  </span>
}

pub view Badge(reading: Reading) {
  <svg viewBox="-12 -12 24 24" aria-hidden="true"><Symbol reading={reading}/></svg>
}

pub view Symbol(reading: Reading) {
  <g class="symbol is-{reading.word()}">
    match reading {
      :color(_) => <circle class="swatch" r="9"/>
      :stain(_) => <path class="swatch" d="M0-11C4-4 8-1 8 3A8 7.5 0 0 1-8 3C-8-1-4-4 0-11Z"/>
      :arms(arms) => <path class="line" d={shapes.arms_symbol(arms)}/>
      :scent(scent) => <path class="line" d={shapes.scent_symbol(scent)}/>
      :tips(tips) => <path d={shapes.tip_path(tips)} transform="translate(0 8) scale(0.92)"/>
      :glow(glow) => {
        <circle class="darkness" r="10.5"/>
        if glow == :haloed { <circle class="shine" r="6"/> }
        if glow == :speckled { <path class="shine" d="M-4-4h0M4-4h0M0 1h0M-5 4h0M4 5h0"/> }
      }
    }
  </g>
}

pub view WeatherIcon(weather: Weather) {
  match weather {
    :fair => <Icon name={icons.cloud}/>
    :sun => <Icon name={icons.sun}/>
    :frost => <Icon name={icons.snowflake}/>
    :wind => <Icon name={icons.wind}/>
    :hail => <Icon name={icons.cloud_hail}/>
  }
}
