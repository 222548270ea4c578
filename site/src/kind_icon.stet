import icons { Icon }
import ../../share/scoring { Kind }

pub view KindIcon(kind: Kind) {
  match kind {
    :chat => <Icon name={icons.message_circle}/>
    :gaming => <Icon name={icons.gamepad_2}/>
    :voice_work => <Icon name={icons.audio_lines}/>
    :karaoke => <Icon name={icons.mic_vocal}/>
    :song => <Icon name={icons.disc_3}/>
    :concert => <Icon name={icons.sparkles}/>
  }
}
